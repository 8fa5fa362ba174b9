.pair { --column-width: 9rem; --gap: 1rem }
