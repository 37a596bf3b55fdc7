.timeline { --chart-height: 208px; padding-block: 12px 8px }
header { display: flex; flex-wrap: wrap; align-items: center; justify-content: space-between; gap: 8px 16px }

/* The room on the right is for the tag of a firing at the very end. */
.scroller { margin-top: 8px; padding: 0 70px 4px 54px; overflow-x: auto }
.rows { position: relative; display: grid; gap: 4px }

.hours { position: relative; height: 16px; color: var(--muted-foreground); font-size: 0.72rem }
.hours span { position: absolute; padding-left: 4px; border-left: 1px solid var(--input) }

.lane { position: relative; height: 28px }
.lane-name {
  position: absolute;
  top: 50%;
  right: calc(100% + 6px);
  translate: 0 -50%;
  color: var(--muted-foreground);
  font-size: 0.76rem;
}

.cursor {
  position: absolute;
  top: 18px;
  bottom: 0;
  width: 2px;
  margin-left: -1px;
  background: white;
  box-shadow: 0 0 8px #ffffff88;
  pointer-events: none;
}

/* It wraps beside the clock if it can, so that the rows don't jump when the clock begins to hold. */
.legend {
  display: flex;
  flex: 1 1 17rem;
  flex-wrap: wrap;
  gap: 2px 14px;
  max-width: max-content;
  margin: 0;
  padding: 0;
  color: var(--muted-foreground);
  font-size: 0.8rem;
  line-height: 1.2;
  list-style: none;
}
.legend li { display: flex; align-items: center; gap: 6px; margin: 0 }
.key-line { width: 20px; border-top: 2px solid }
.key-line.dashed { border-top-style: dashed }
.key-box { width: 14px; height: 12px; border-radius: 3px }
.key-protected { background: var(--protected) }
.key-routine { background: var(--routine) }
.key-shadow { background: #080b14; outline: 1px solid var(--accent) }
