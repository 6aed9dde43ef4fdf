<!doctype html>
<html lang="en">
<head>
  <meta charset="utf-8">
  <meta name="viewport" content="width=device-width, initial-scale=1">
  <title>Will These Parts Fit</title>
  <meta name="description" content="Mark up a cross section, pick a gap, and see how small errors add up across it.">
  %SCRIPTS%
  %STYLES%
</head>
<body></body>
</html>
