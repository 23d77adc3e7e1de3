.queue:empty { display: none }
.queue li { position: relative; align-items: center }
.queue a { font-weight: 600; text-decoration: none }
.queue li:hover a { text-decoration: underline }

/* The link covers its whole row. */
.queue a::after { content: ""; position: absolute; inset: 0 }
