.before, .after { white-space: nowrap; }
b { font-weight: 650; }

/* There's room for the longest wait, so that a flip can't change where the line breaks. */
.after { display: inline-block; min-width: 8em; }
