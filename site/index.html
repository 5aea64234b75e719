<!doctype html>
<html lang="en">
<head>
  <meta charset="utf-8">
  <meta name="viewport" content="width=device-width, initial-scale=1">
  <title>Booklet Binding Chooser</title>
  <meta name="description" content="See how a booklet folds, how thick it is, and which pages get color for free.">
  %SCRIPTS%
  %STYLES%
</head>
<body></body>
</html>
