
3887417907 2997 13 2 1911
