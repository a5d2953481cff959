.row { --gap: 0.15rem; }
#source { max-width: 14rem; margin-right: 0.5rem; overflow: hidden; text-overflow: ellipsis; white-space: nowrap; }
