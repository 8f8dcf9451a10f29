.remove { margin-right: auto; }
