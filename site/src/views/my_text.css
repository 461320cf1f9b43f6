.text-box { width: min(38rem, 100vw - 2rem) }

/* It doesn't grow with a long text, which would push the buttons out of sight. */
textarea { field-sizing: fixed; height: min(14rem, 30dvh) }

.remove { margin-right: auto }
