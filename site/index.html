<!doctype html>
<html lang="en">
<head>
  <meta charset="utf-8">
  <meta name="viewport" content="width=device-width, initial-scale=1">
  <meta name="description" content="Play chords that rise forever, then find where your ears and a friend's disagree about up and down.">
  <meta name="theme-color" content="#0c1a1e">
  <title>The Endless Barber Pole</title>
  <link rel="icon" href="icon.svg">
  %SCRIPTS%
  %STYLES%
</head>
<body></body>
</html>
