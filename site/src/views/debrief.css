.verdict-better { color: var(--good) }
.verdict-trade, .verdict-worse { color: var(--fire) }
