@import "stet/look";
@import "./styles/layout.css";
@import "./styles/forms.css";
@import "./styles/stage.css";
@import "./styles/sheet.css";
@import "./styles/picture.css";
@import "./styles/forced_colors.css";

@palette { color: #1f6f6b; gray: warm }

/* Each status has one color, in the drawings and in the lists. */
[data-status="fine"] { --status: #1c6b3c }
[data-status="concern"] { --status: #b3261e }
[data-status="unchecked"] { --status: #7a5800 }

@media screen and (prefers-color-scheme: dark) {
  [data-status="fine"] { --status: #7fd9a0 }
  [data-status="concern"] { --status: #ffa198 }
  [data-status="unchecked"] { --status: #f0cb6a }
}

.pills { display: flex; flex-wrap: wrap; gap: 0.2rem }

.pill {
  display: inline-flex;
  align-items: center;
  gap: 0.25rem;
  padding: 0.1rem 0.5rem 0.1rem 0.35rem;
  border-radius: 1rem;
  background: color-mix(in srgb, var(--status) 12%, transparent);
  color: var(--status);
  font-size: 0.78rem;
  font-weight: 600;
  white-space: nowrap;

  svg { width: 1.1em; height: 1.1em }
}

/* A list in which each row has a name on one side and a value on the other. */
.pairs {
  padding: 0;
  list-style: none;

  li {
    display: flex;
    justify-content: space-between;
    gap: 1rem;
    margin: 0;
    padding: 0.35rem 0;
    border-bottom: 1px solid var(--border);
    overflow-wrap: anywhere;
  }

  li > :last-child { justify-content: end; text-align: end }
}
