/* The second figure has room for the longest wait, so that a flip can't change where the line breaks. */
.pair, .after { display: inline-block; }
.after { min-width: 7.5em; white-space: nowrap; }
b { font-weight: 650; }
