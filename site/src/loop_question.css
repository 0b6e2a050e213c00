.ways li { justify-content: space-between; flex-wrap: nowrap }
.ways strong { white-space: nowrap }
