<!doctype html>
<html lang="en">
<head>
  <meta charset="utf-8">
  <meta name="viewport" content="width=device-width, initial-scale=1">
  <meta name="description" content="A hovercraft has flattened the prize marrows. Chair the village inquiry, and find out what would have happened if each person had acted differently.">
  <title>The Hovercraft Inquiry</title>
  %SCRIPTS%
  %STYLES%
</head>
<body></body>
</html>
