Ada Okafor
Ben Carter
Chloe Tan
Dev Patel
