.home-panel #home-title { font-size: 1.35rem; }
hgroup p { margin: 0; }
#verdict { min-height: 2.8em; line-height: 1.4; }
.prompt { color: var(--cool); font-weight: 600; }
