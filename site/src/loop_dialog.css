.routes li { justify-content: space-between; flex-wrap: nowrap }
.routes strong { white-space: nowrap }
