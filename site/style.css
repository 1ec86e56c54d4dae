@import "stet/look";
@import "./styles/frame.css";
@import "./styles/cutaway.css";
@import "./styles/office.css";
@import "./styles/plan.css";
@import "./styles/plaques.css";
@import "./styles/story.css";

@palette { color: #f0b840; gray: warm }

:root {
  --font-heading: "Iowan Old Style", "Palatino Linotype", Palatino, Georgia, serif;
  --font-size: 14px;
  --gold: #f5c542;
  --bread: #e0a15c;
  --alarm: #ff8d73;
  --blueprint: #9fd0ff;
  --ink: #17120f;
}

[data-team=foxes] { --team: #f2794b }
[data-team=herons] { --team: #62b6f0 }
[data-team=newts] { --team: #86cf62 }
[data-team=moths] { --team: #c79af5 }
[data-team=wrens] { --team: #f78fb8 }
[data-team=voles] { --team: #55d9c4 }
