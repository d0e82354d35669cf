<!doctype html>
<html lang="en">
<head>
  <meta charset="utf-8">
  <meta name="viewport" content="width=device-width, initial-scale=1">
  <title>Specimen Custody Form</title>
  <meta name="description" content="Follows numbered tubes through bags, coolers and handovers, and adds up their warm minutes.">
  %SCRIPTS%
  %STYLES%
</head>
<body></body>
</html>
