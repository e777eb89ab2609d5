{
  "title": "Acme Engineering",
  "url": "https://acme.example/engineering.xml",
  "max_entries": 50,
  "max_per_blog": 2,
  "feeds": [
    {"blog": "Payments", "file": "example/payments.xml", "url": "https://pay.acme.example/rss.xml"},
    {"blog": "Search", "file": "example/search.xml", "url": "https://search.acme.example/atom.xml"}
  ]
}
