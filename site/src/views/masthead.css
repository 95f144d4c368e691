header { --gap: 0.3rem 1rem; }
h1 { font-size: 1.65rem; font-weight: 500; color: #f3dfb8; }
p { padding-top: 0.3rem; }
.end { --gap: 0.25rem; }
