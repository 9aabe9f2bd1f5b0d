@import "stet/look";
@import "./styles/picture.css";

@palette { color: #1f6f6b; gray: warm }
