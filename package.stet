stet 55

limits src/measure/main.stet
  may read $1
  may edit $--out
