.caption { font-weight: 600 }
.approvals li { flex-wrap: nowrap }
.approvals span { white-space: nowrap }
[aria-current] { color: inherit; font-weight: 600; text-decoration: none }
