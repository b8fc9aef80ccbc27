<!doctype html>
<html lang="en">
<head>
  <meta charset="utf-8">
  <meta name="viewport" content="width=device-width, initial-scale=1">
  <title>Survey Sample Quote</title>
  <meta name="description" content="Price a survey, and see which hard-to-find group drives the cost of screening everyone.">
  %SCRIPTS%
  %STYLES%
</head>
<body></body>
</html>
