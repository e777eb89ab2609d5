<?xml version="1.0" encoding="utf-8"?>
<feed xmlns="http://www.w3.org/2005/Atom">
  <id>https://acme.example/engineering.xml</id>
  <title>Acme Engineering</title>
  <link rel="self" href="https://acme.example/engineering.xml"/>
  <updated>2025-12-31T09:00:00.000Z</updated>
  <entry>
    <id>tag:search.acme.example,2025:review</id>
    <title>Year in review</title>
    <link href="https://search.acme.example/review"/>
    <published>2025-12-31T09:00:00.000Z</published>
    <updated>2025-12-31T09:00:00.000Z</updated>
    <author><name>The search team</name></author>
    <source><title>Search</title></source>
    <summary>The same title as another blog's post, and a different article.</summary>
  </entry>
  <entry>
    <id>urn:uuid:d2370f88-2bc6-8d06-8e50-4edd8765aab4</id>
    <title>Year in review</title>
    <link href="https://pay.acme.example/posts/2025/"/>
    <published>2025-12-30T09:00:00.000Z</published>
    <updated>2025-12-30T09:00:00.000Z</updated>
    <author><name>Payments</name></author>
    <source><title>Payments</title></source>
    <summary type="html">&lt;p&gt;Refunds fell by half.&lt;/p&gt;&lt;img src=&quot;https://pay.acme.example/posts/2025/refunds.png&quot; alt=&quot;A chart&quot;&gt;</summary>
  </entry>
  <entry>
    <id>urn:uuid:de41daa6-539a-80b3-b0d9-8b7331e22ee4</id>
    <title>Retries without double charges</title>
    <link href="https://pay.acme.example/posts/retries/"/>
    <published>2025-12-15T09:00:00.000Z</published>
    <updated>2025-12-15T09:00:00.000Z</updated>
    <author><name>Payments</name></author>
    <source><title>Payments</title></source>
    <summary type="html">Keys last for a day.</summary>
  </entry>
</feed>
