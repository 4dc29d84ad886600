<!doctype html>
<html lang="en">
<head>
  <meta charset="utf-8">
  <meta name="viewport" content="width=device-width, initial-scale=1">
  <title>Opening With One Pull</title>
  <meta name="description" content="Design a pop-up card from box pleats and V-folds, pull it open, and print its pattern.">
  %SCRIPTS%
  %STYLES%
</head>
<body></body>
</html>
