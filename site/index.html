<!doctype html>
<html lang="en">
<head>
  <meta charset="utf-8">
  <meta name="viewport" content="width=device-width, initial-scale=1">
  <title>Noise Diary</title>
  <meta name="description" content="A shared diary of night-time noise, for neighbors who need more than a feeling.">
  %SCRIPTS%
  %STYLES%
</head>
<body></body>
</html>
