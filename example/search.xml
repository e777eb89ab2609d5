<?xml version="1.0" encoding="utf-8"?>
<feed xmlns="http://www.w3.org/2005/Atom">
  <id>tag:search.acme.example,2025:feed</id>
  <title>Search</title>
  <link href="https://search.acme.example/"/>
  <updated>2025-12-31T09:00:00Z</updated>
  <author><name>The search team</name></author>
  <entry>
    <id>tag:search.acme.example,2025:review</id>
    <title>Year in review</title>
    <link href="review"/>
    <updated>2025-12-31T09:00:00Z</updated>
    <summary>The same title as another blog's post, and a different article.</summary>
  </entry>
  <entry>
    <id>tag:search.acme.example,2025:retries</id>
    <title>Worth reading: Payments on retries</title>
    <link href="http://pay.acme.example/posts/retries?utm_source=search"/>
    <updated>2025-12-18T09:00:00Z</updated>
    <author><name>Bo</name></author>
    <summary>This repost is later than the original, and leaves it alone.</summary>
  </entry>
</feed>
