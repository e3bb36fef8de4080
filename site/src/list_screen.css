.subjects { display: grid; gap: .5rem 1.5rem; width: 100%; grid-template-columns: repeat(auto-fill, minmax(14rem, 1fr)) }
.subjects label { width: auto }
