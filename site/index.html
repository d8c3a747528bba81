<!doctype html>
<html lang="en">
<head>
  <meta charset="utf-8">
  <meta name="viewport" content="width=device-width, initial-scale=1">
  <title>Pound, Turn and Pound</title>
  <meta name="description" content="Say which actions wait for which, and hear the fastest safe rhythm for a team pounding rice cakes.">
  <meta name="theme-color" content="#12142b">
  <link rel="icon" href="icon.svg">
  %SCRIPTS%
  %STYLES%
</head>
<body></body>
</html>
