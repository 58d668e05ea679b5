@import "stet/look";

@palette { color: #17705c; gray: warm }

:root {
  --font-heading: "Iowan Old Style", "Palatino Linotype", Charter, Georgia, serif;
  --paper: light-dark(#f8f3e6, #1e1c18);
}

h2 {
  margin: 0;
  font-family: var(--font-heading);
  font-size: 1.35rem;
  overflow-wrap: anywhere;
}

/* Each holder has one color everywhere. All of them are light enough to carry dark text. */
.holder-0 { --holder: #52bfa0 }
.holder-1 { --holder: #a9dcb4 }
.holder-2 { --holder: #f5c65d }
.holder-3 { --holder: #ee8f62 }
.holder-4 { --holder: #86b5ee }
.holder-5 { --holder: #f2a7c3 }
.holder-6 { --holder: #b3a2ec }
.holder-7 { --holder: #7fd6e3 }
.holder-8 { --holder: #cdd66b }
.holder-9 { --holder: #d9ad8b }
.holder-10 { --holder: #f08f93 }
.holder-11 { --holder: #d9a0e3 }
.holder-pool { --holder: #cfcac0 }

/* Someone whose money never converts has no band in the chart, so their swatch is empty. */
.holder-waiting { box-shadow: inset 0 0 0 1px var(--muted-foreground) }

.swatch {
  display: inline-block;
  flex: none;
  width: 0.75em;
  height: 0.75em;
  margin-inline-end: 0.55em;
  border-radius: 3px;
  background: var(--holder);
}
