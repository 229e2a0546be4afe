.task { display: grid; gap: 0.875rem; padding: 1rem 1.25rem }
.task > header { display: flex; flex-wrap: wrap; gap: 0.5rem 1rem; align-items: center; margin: 0 }
.task > header hgroup { flex: 1 1 16rem }
h3 { font-size: 1.0625rem }
.buttons { display: flex; gap: 0.375rem; align-self: start }
