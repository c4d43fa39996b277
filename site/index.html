<!doctype html>
<html lang="en">
<head>
  <meta charset="utf-8">
  <meta name="viewport" content="width=device-width, initial-scale=1">
  <title>The Potato Sorting Belt</title>
  <meta name="description" content="Sort a potato harvest into a histogram, and see which humps survive when the bins change.">
  %SCRIPTS%
  %STYLES%
</head>
<body></body>
</html>
