.change-form { display: grid; grid-template-columns: minmax(0, 1fr); gap: 0.7rem; overflow-wrap: anywhere }

fieldset { display: flex; flex-flow: row wrap; gap: 0.3rem 1rem; margin: 0; padding: 0; border: 0 }
legend { margin-bottom: 0.15rem; padding: 0; font-size: 0.9rem; font-weight: 600 }

.coverage { max-height: 6rem; overflow-y: auto; font-size: 0.85rem }
.segmented { justify-self: start }
.cells { display: grid; grid-template-columns: repeat(2, minmax(0, 1fr)); gap: 0.7rem }
.cells input { width: 100% }
