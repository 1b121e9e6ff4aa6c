.target { display: grid; grid-template-columns: 1fr 1fr 2.5rem; gap: .25rem .75rem; align-items: start }
.target > .icon { margin-top: 1.6rem }
