.my-choice :global(.picker) { max-width: 32rem }
.choice-groups { display: grid; grid-template-columns: repeat(auto-fit, minmax(15rem, 1fr)); gap: .75rem; align-items: start }
.names { display: grid; gap: .5rem; margin: 0; padding: 0; list-style: none }
.names:empty { display: none }
.names > li { flex-wrap: nowrap }
.names small { flex: none }
