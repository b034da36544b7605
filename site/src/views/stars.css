.stars { color: #85695a; font-size: 1.3em; letter-spacing: 0.05em; line-height: 1; white-space: nowrap }

.earned { color: #ffc44d; text-shadow: 0 0 8px rgb(255 150 40 / 0.6) }
