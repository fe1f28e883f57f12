<!doctype html>
<html lang="en">
<head>
  <meta charset="utf-8">
  <meta name="viewport" content="width=device-width, initial-scale=1">
  <title>Troll Bridge Melodies</title>
  <meta name="description" content="A music toy in which goats play the cheapest route over tuned bridges, and trolls keep raising the tolls.">
  <link rel="icon" href="/icon.svg">
  %SCRIPTS%
  %STYLES%
</head>
<body></body>
</html>
