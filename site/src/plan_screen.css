.caption { font-weight: 600; white-space: normal }
.approvals li { flex-wrap: nowrap }
.approvals span { white-space: nowrap }
[aria-current] { color: inherit; font-weight: 600; text-decoration: none }
