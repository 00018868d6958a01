<!doctype html>
<html lang="en">
<head>
  <meta charset="utf-8">
  <meta name="viewport" content="width=device-width, initial-scale=1">
  <title>Hibernation Fridge Trial</title>
  <meta name="description" content="Compare the shelves of an empty fridge before a tortoise hibernates in it.">
  %SCRIPTS%
  %STYLES%
</head>
<body></body>
</html>
