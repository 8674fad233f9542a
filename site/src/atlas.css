.atlas { width: 56rem; max-width: calc(100vw - 20px) }

header { display: flex; justify-content: space-between; align-items: center }
h2 { margin: 0 }
h3 { margin: 0 0 6px; font-size: 1rem }
.my-towns { margin-bottom: 12px; padding-bottom: 8px; border-bottom: 1px solid var(--border); outline: 0 }
.my-towns p { margin: 0 0 6px }
.my-towns li { display: grid; grid-template-columns: 100%; align-content: space-between }
.remove { justify-self: center }

ol, ul, .elsewhere, .building {
  display: grid;
  grid-template-columns: repeat(auto-fill, minmax(min(11rem, 45%), 1fr));
  gap: 10px;
  margin: 0;
  padding: 0;
  list-style: none;
}
li { margin: 0 }
.elsewhere { margin-bottom: 12px }
.building { margin-bottom: 10px; grid-template-columns: 1fr 1fr }
.elsewhere button, .building button { height: auto; min-height: 2.75rem; padding-inline: 6px; white-space: normal }
.today { flex-wrap: wrap; align-content: center; row-gap: 2px }

.postcard {
  position: relative;
  display: grid;
  gap: 0;
  width: 100%;
  padding: 5px 5px 7px;
  border-radius: 14px;
  text-align: center;
  grid-template-columns: 100%;
}
.postcard:hover { background: var(--muted) }
.postcard[aria-current] { box-shadow: inset 0 0 0 2px var(--primary) }
.postcard > svg { width: 100%; height: auto; aspect-ratio: 3 / 2; margin-bottom: 5px; border-radius: 10px }
strong { overflow-wrap: anywhere }
small { color: var(--muted-foreground) }

.rating { position: absolute; top: 5px; right: 5px; padding: 2px 3px 4px 7px; border-radius: 0 0 0 10px; background: var(--card) }
