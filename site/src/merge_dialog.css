.fates li { justify-content: space-between; flex-wrap: nowrap }
.fates strong { white-space: nowrap }
