<!doctype html>
<html lang="en">
<head>
  <meta charset="utf-8">
  <meta name="viewport" content="width=device-width, initial-scale=1">
  <meta name="description" content="Rank water users in a drought, and follow the canals to see who gains when one is moved down.">
  <link rel="icon" href="/icon.svg">
  <title>Drought Water Priority Board</title>
  %SCRIPTS%
  %STYLES%
</head>
<body></body>
</html>
