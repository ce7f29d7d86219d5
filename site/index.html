<!doctype html>
<html lang="en">
<head>
  <meta charset="utf-8">
  <meta name="viewport" content="width=device-width, initial-scale=1">
  <meta name="description" content="Find the truly gray stone under red dust and blue dusk, then see how far your eyes corrected for the light.">
  <title>Gray Under Another Sun</title>
  %SCRIPTS%
  %STYLES%
</head>
<body></body>
</html>
