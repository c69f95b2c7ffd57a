<!doctype html>
<html lang="en">
<head>
  <meta charset="utf-8">
  <meta name="viewport" content="width=device-width, initial-scale=1">
  <title>Behind the Barber’s Window</title>
  <meta name="description" content="Work out which way a striped sheet is really sliding, when every slot suggests a different direction.">
  <meta name="theme-color" content="#151d2b">
  <link rel="icon" href="icon.svg" type="image/svg+xml">
  %SCRIPTS%
  %STYLES%
</head>
<body></body>
</html>
