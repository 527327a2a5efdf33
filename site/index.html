<!doctype html>
<html lang="en">
<head>
  <meta charset="utf-8">
  <meta name="viewport" content="width=device-width, initial-scale=1">
  <meta name="description" content="Walk around the inside of a spinning space habitat, where the land curves over your head and fountains lean to one side.">
  <title>The Town Overhead</title>
  %SCRIPTS%
  %STYLES%
</head>
<body></body>
</html>
