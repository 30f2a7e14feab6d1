<!doctype html>
<html lang="en">
<head>
  <meta charset="utf-8">
  <meta name="viewport" content="width=device-width, initial-scale=1">
  <title>Pass the Luck Along</title>
  <meta name="description" content="A town has one lucky streak. Start something rash, shake a hand, and become someone else.">
  %SCRIPTS%
  %STYLES%
</head>
<body></body>
</html>
