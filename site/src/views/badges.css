.initials { flex: none; width: 2.4rem; height: 2.4rem; background: var(--tone); color: #2b2620; font-size: 1rem }
