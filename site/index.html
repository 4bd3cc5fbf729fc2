<!doctype html>
<html lang="en">
<head>
  <meta charset="utf-8">
  <meta name="viewport" content="width=device-width, initial-scale=1">
  <title>The Alleys at Dusk</title>
  <meta name="description" content="Spot the one alley that moves between blinks of a town map, and learn whether you notice changes better when they alter your way home.">
  <meta name="theme-color" content="#17142b">
  <link rel="icon" href="/icon.svg">
  %SCRIPTS%
  %STYLES%
</head>
<body></body>
</html>
