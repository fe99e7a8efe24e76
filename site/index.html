<!doctype html>
<html lang="en">
<head>
  <meta charset="utf-8">
  <meta name="viewport" content="width=device-width, initial-scale=1">
  <title>The Swiveling Room</title>
  <meta name="description" content="Cut turntables into a parlor floor, and turn it into a secret workshop.">
  %SCRIPTS%
  %STYLES%
</head>
<body></body>
</html>
