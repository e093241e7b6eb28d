.hours { display: flex; gap: 3px; width: min(100%, 34rem); margin: 0 auto; padding: 0; list-style: none }
.hours li { flex: 1; margin: 0; padding-top: 0.15rem; border-top: 4px solid var(--rule); color: var(--soft-ink); font-size: 0.75rem; text-align: center }
.hours .past { border-color: var(--color) }
.hours [aria-current=true] { border-color: var(--ink); color: var(--ink); font-weight: 700 }

@media (forced-colors: active) {
  .hours .past { border-color: var(--deep) }
}
