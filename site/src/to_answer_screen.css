.row-link { font-weight: 600 }
.excerpt { display: -webkit-box; overflow: hidden; overflow-wrap: anywhere; font-weight: 400; -webkit-box-orient: vertical; -webkit-line-clamp: 2 }
