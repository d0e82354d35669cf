h2 { margin: 0 0 0.125rem; font-size: 1rem }
ul { margin-block-start: 0.75rem }
li { flex-wrap: wrap; justify-content: end }
li > div { flex: 1 1 14rem; overflow-wrap: anywhere }
i { flex: none; width: 0.75rem; height: 2rem; border-radius: 2px; background: var(--fill, var(--rule)) }
i.unsigned { box-shadow: inset 0 -2px var(--ink) }
.advice { margin: 0.25rem 0; font-weight: 400 }
