header { flex-wrap: wrap; }
