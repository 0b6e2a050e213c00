camino,town,latitude,longitude,length
Camino Francés,Saint-Jean-Pied-de-Port,43.163,-1.238,
Camino Francés,Roncesvalles,43.009,-1.320,24.2
Camino Francés,Zubiri,42.930,-1.504,21.4
Camino Francés,Pamplona,42.817,-1.643,20.4
Camino Francés,Puente la Reina,42.672,-1.815,23.9
Camino Francés,Estella,42.671,-2.031,21.6
Camino Francés,Los Arcos,42.569,-2.192,21.3
Camino Francés,Logroño,42.466,-2.445,27.6
Camino Francés,Nájera,42.416,-2.733,29.0
Camino Francés,Santo Domingo de la Calzada,42.441,-2.954,20.7
Camino Francés,Belorado,42.420,-3.190,22.0
Camino Francés,San Juan de Ortega,42.376,-3.437,23.9
Camino Francés,Burgos,42.341,-3.704,25.8
Camino Francés,Hontanas,42.312,-4.045,31.1
Camino Francés,Castrojeriz,42.288,-4.139,9.3
Camino Francés,Frómista,42.267,-4.406,24.7
Camino Francés,Carrión de los Condes,42.338,-4.603,18.8
Camino Francés,Terradillos de los Templarios,42.363,-4.890,26.3
Camino Francés,Sahagún,42.371,-5.029,12.9
Camino Francés,El Burgo Ranero,42.423,-5.221,17.9
Camino Francés,Mansilla de las Mulas,42.499,-5.417,18.7
Camino Francés,León,42.599,-5.567,18.5
Camino Francés,San Martín del Camino,42.495,-5.809,24.6
Camino Francés,Astorga,42.456,-6.054,23.7
Camino Francés,Foncebadón,42.492,-6.343,25.8
Camino Francés,Ponferrada,42.546,-6.591,26.8
Camino Francés,Villafranca del Bierzo,42.607,-6.811,23.2
Camino Francés,O Cebreiro,42.708,-7.044,27.8
Camino Francés,Triacastela,42.756,-7.240,20.6
Camino Francés,Sarria,42.777,-7.415,17.8
Camino Francés,Portomarín,42.807,-7.616,22.2
Camino Francés,Palas de Rei,42.873,-7.869,24.8
Camino Francés,Melide,42.914,-8.015,14.4
Camino Francés,Arzúa,42.927,-8.164,14.1
Camino Francés,O Pedrouzo,42.905,-8.362,19.3
Camino Francés,Santiago de Compostela,42.881,-8.545,19.4
Samos variant,Triacastela,,,
Samos variant,Samos,42.731,-7.326,9.9
Samos variant,Sarria,,,15.0
Camino del Salvador,León,,,
Camino del Salvador,La Robla,42.802,-5.629,27.1
Camino del Salvador,Poladura de la Tercia,42.943,-5.745,23.6
Camino del Salvador,Pajares,43.021,-5.774,14.6
Camino del Salvador,Pola de Lena,43.160,-5.829,24.2
Camino del Salvador,Mieres,43.250,-5.777,13.9
Camino del Salvador,Oviedo,43.362,-5.844,18.5
Camino Primitivo,Grado,43.388,-6.074,25.2
Camino Primitivo,Salas,43.409,-6.261,22.1
Camino Primitivo,Tineo,43.338,-6.415,19.8
Camino Primitivo,Pola de Allande,43.272,-6.611,27.1
Camino Primitivo,Berducedo,43.233,-6.768,17.5
Camino Primitivo,Grandas de Salime,43.218,-6.876,20.4
Camino Primitivo,A Fonsagrada,43.124,-7.068,25.2
Camino Primitivo,O Cádavo,43.014,-7.244,24.3
Camino Primitivo,Lugo,43.010,-7.556,29.5
Camino Primitivo,Ferreira,42.955,-7.815,26.5
Camino Primitivo,Melide,,,20.0
Camino Inglés,Ferrol,43.483,-8.233,
Camino Inglés,Pontedeume,43.407,-8.171,28.5
Camino Inglés,Betanzos,43.281,-8.211,19.7
Camino Inglés,Hospital de Bruma,43.130,-8.340,24.0
Camino Inglés,Sigüeiro,42.968,-8.443,24.1
Camino Inglés,Santiago de Compostela,,,15.7
Fisterra and Muxía,Negreira,42.910,-8.736,20.6
Fisterra and Muxía,Olveiroa,42.965,-9.040,33.4
Fisterra and Muxía,Corcubión,42.945,-9.193,21.1
Fisterra and Muxía,Fisterra,42.907,-9.263,10.9
Fisterra and Muxía,Muxía,43.105,-9.217,27.8
Fisterra and Muxía,Olveiroa,,,32.5
