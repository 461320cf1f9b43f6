.my-text { display: flex; align-items: center; gap: 0.5rem }
.text-size { font-size: 0.85rem }
.text-box { width: min(38rem, 100vw - 2rem) }

/* It doesn't grow with a long text, which would push the buttons out of sight. */
textarea { field-sizing: fixed; height: min(14rem, 30dvh) }

.remove { margin-right: auto }
