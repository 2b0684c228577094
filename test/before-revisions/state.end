
557260388 6816 16 2 4791
