textarea { min-height: 10rem }
