header { --gap: 0.3rem 1rem; }
h1 { font-size: 1.65rem; font-weight: 500; color: #f3dfb8; }
.end { --gap: 0.25rem; }
.put-aside { display: grid; grid-template-columns: minmax(0, 1fr) auto; }

/* This has the same size whatever it holds, so that a solo moves nothing on the page. */
.notice { flex: 1 1 15rem; display: flex; align-items: center; gap: 0.6rem; height: 1.75rem; }
.notice p { margin: 0; }
.tagline { padding-top: 0.3rem; line-height: 1.1; }

@media (max-width: 62rem) {
  .tagline { padding-top: 0; font-size: 0.75rem; }
}
