<!doctype html>
<html lang="en">
<head>
  <meta charset="utf-8">
  <meta name="viewport" content="width=device-width, initial-scale=1">
  <title>Same Directions for Everyone</title>
  <meta name="description" content="A puzzle: draw one car's route, and every other car in town obeys the same turns. Park them all at the picnic, with nobody in the lake.">
  <link rel="icon" href="icon.svg">
  %SCRIPTS%
  %STYLES%
</head>
<body></body>
</html>
