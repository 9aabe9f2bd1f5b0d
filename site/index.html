<!doctype html>
<html lang="en">
<head>
  <meta charset="utf-8">
  <meta name="viewport" content="width=device-width, initial-scale=1">
  <title>Wheelchair Fit Preview</title>
  <meta name="description" content="See whether a wheelchair fits a resident, and their care home's tables, doors and bed.">
  %SCRIPTS%
  %STYLES%
</head>
<body></body>
</html>
