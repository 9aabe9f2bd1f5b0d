@import "stet/look";
@import "./styles/picture.css";

@palette { color: #1f6f6b; gray: warm }

/* Each status has one color, in the drawings and in the lists. */
[data-status="fine"] { --status: #1c6b3c }
[data-status="concern"] { --status: #b3261e }
[data-status="unchecked"] { --status: #7a5800 }

@media screen and (prefers-color-scheme: dark) {
  [data-status="fine"] { --status: #7fd9a0 }
  [data-status="concern"] { --status: #ffa198 }
  [data-status="unchecked"] { --status: #f0cb6a }
}
