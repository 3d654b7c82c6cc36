<!doctype html>
<html lang="en">
<head>
  <meta charset="utf-8">
  <meta name="viewport" content="width=device-width, initial-scale=1">
  <title>Butter Side Down</title>
  <meta name="description" content="Six slices of toast, one of them unlucky. Drop them, bet on the culprit, and find out how overconfident you are.">
  <link rel="icon" href="/toast.svg">
  %SCRIPTS%
  %STYLES%
</head>
<body></body>
</html>
