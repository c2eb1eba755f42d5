.toolbar { display: flex; flex-wrap: wrap; align-items: center; gap: 0.4rem 0.6rem }
.edits { display: flex; margin-inline-start: auto }
.keys { margin-inline-start: auto; padding-inline-start: 1.5rem }
