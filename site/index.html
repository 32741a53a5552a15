<!doctype html>
<html lang="en">
<head>
  <meta charset="utf-8">
  <meta name="viewport" content="width=device-width, initial-scale=1">
  <title>The Lettered Snowflake</title>
  <meta name="description" content="Letter a folded wedge, trace words across its mirror lines, and snip out a winter card.">
  <meta name="theme-color" content="#0b1830">
  <link rel="icon" href="/icon.svg">
  %SCRIPTS%
  %STYLES%
</head>
<body></body>
</html>
