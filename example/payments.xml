<?xml version="1.0" encoding="utf-8"?>
<rss version="2.0">
  <channel>
    <title>Payments</title>
    <link>https://pay.acme.example/</link>
    <item>
      <title>Year in review</title>
      <link>/posts/2025/</link>
      <guid isPermaLink="false">3</guid>
      <pubDate>Tue, 30 Dec 2025 09:00:00 GMT</pubDate>
      <description><![CDATA[<p>Refunds fell by half.</p><img src="refunds.png" alt="A chart">]]></description>
    </item>
    <item>
      <title>Retries without double charges</title>
      <link>/posts/retries/</link>
      <guid isPermaLink="false">2</guid>
      <pubDate>Mon, 15 Dec 2025 09:00:00 GMT</pubDate>
      <description>Keys last for a day.</description>
    </item>
    <item>
      <title>Hello from Payments</title>
      <link>/posts/hello/</link>
      <guid isPermaLink="false">1</guid>
      <pubDate>Mon, 01 Dec 2025 09:00:00 GMT</pubDate>
      <description>This one is beyond the blog's share of two.</description>
    </item>
  </channel>
</rss>
